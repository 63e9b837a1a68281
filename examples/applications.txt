1: debris at 0
  ends at 30
2: message at 30
  2.2.txt (text/plain)
  2.3.bin (shareholders.csv)
  ends at 389: blank_line
3: message at 389
  not split at 546, DOUBTFUL
  3.1.txt (text/plain)
  ends at 674: declared_length
4: message at 674
  4.1.bin (lease.pdf)
  4.1.bin is INCOMPLETE: cut_off
  ends at 859: abrupt
5: message at 859, DOUBTFUL
  5.1.txt (text/plain)
  ends at 976: blank_line
