# Notes

## Rules that must always hold
1. Every byte of my mailbox is in exactly one message or one reported stretch of debris.
2. A sentence that merely begins with "From" never splits a letter.
3. An unfinished attachment is always marked as incomplete.
4. When a separator line and a declared length disagree, I'm told, whichever of them wins.
5. An attachment that's called complete has exactly the bytes that were sent.
6. The results don't depend on how I cut the file into chunks.
