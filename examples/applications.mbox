ZW5kIG9mIGEgbG9zdCBtZXNzYWdl

From amal@pearl.example Mon Jan  3 10:00:00 2005
From: amal@pearl.example
Subject: =?windows-1256?Q?=D1=CE=D5=C9?=
Content-Type: multipart/mixed; boundary=next

--next

Dear Registrar,

From 1 March we will trade from Warehouse 12.
--next
Content-Type: text/csv; name=shareholders.csv
Content-Transfer-Encoding: base64

bmFtZSxzaGFyZXMKQW1hbCwxMDAK
--next--

From ravi@spice.example Tue Jan  4 11:30:00 2005
From: ravi@spice.example
Subject: Renewal
Content-Length: 172

Here is last year's approval, as you asked.

From registrar@zone.example Mon Jan  5 09:00:00 2004
Message-ID: <0@zone.example>
Subject: Approved

Your license is approved.

From - Wed Jan 05 08:15:00 2005
From: li@silk.example
Subject: Lease
Content-Length: 90000
Content-Type: application/pdf; name=lease.pdf
Content-Transfer-Encoding: base64

JVBERi0xLjQK
From ???@??? Thu Jan 06 16:45:00 2005
From: li@silk.example
Subject: Did the lease arrive?

Our connection dropped.

