clear       legacy                  2004 학생회/
clear       legacy                  2004 학생회/예산안.xls
likely      legacy                  2004 학생회/책.hwp
  or        utf-8                   å.hwp
  bytes                             $'2004 \xc7\xd0\xbb\xfd\xc8\xb8/\xc3\xa5.hwp'
clear       legacy                  2004 학생회/회의록.hwp
clear       legacy as latin-1       2011 축제/
clear       utf-8 as latin-1        2011 축제/공연 순서.txt
clear       legacy as cp437         2011 축제/포스터.jpg
clear       utf-8                   2019 선거/
clear       utf-8                   2019 선거/café.jpg
clear       utf-8, split            2019 선거/공약.pdf
  bytes                             $'2019 \xec\x84\xa0\xea\xb1\xb0/\xe1\x84\x80\xe1\x85\xa9\xe1\x86\xbc\xe1\x84\x8b\xe1\x85\xa3\xe1\x86\xa8.pdf'
clear       utf-8                   2019 선거/공약.pdf
  bytes                             $'2019 \xec\x84\xa0\xea\xb1\xb0/\xea\xb3\xb5\xec\x95\xbd.pdf'
clear       ascii                   misc/
unreadable  ?                       misc/\xb8\xed\xb4
  bytes                             $'misc/\xb8\xed\xb4'
ambiguous   ?                       misc/{é.txt|챕.txt}
  tied      utf-8                   é.txt
  tied      legacy                  챕.txt
  bytes                             $'misc/\xc3\xa9.txt'
