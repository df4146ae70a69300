$'2004 \xc7\xd0\xbb\xfd\xc8\xb8' -> 2004 학생회
$'2004 \xc7\xd0\xbb\xfd\xc8\xb8/\xbf\xb9\xbb\xea\xbe\xc8.xls' -> 예산안.xls
$'2004 \xc7\xd0\xbb\xfd\xc8\xb8/\xc3\xa5.hwp' -> 책.hwp
$'2004 \xc7\xd0\xbb\xfd\xc8\xb8/\xc8\xb8\xc0\xc7\xb7\xcf.hwp' -> 회의록.hwp
$'2011 \xc3\x83\xc3\xa0\xc3\x81\xc2\xa6' -> 2011 축제
$'2011 \xc3\x83\xc3\xa0\xc3\x81\xc2\xa6/\xc3\xaa\xc2\xb3\xc2\xb5\xc3\xac\xc2\x97\xc2\xb0 \xc3\xac\xc2\x88\xc2\x9c\xc3\xac\xc2\x84\xc2\x9c.txt' -> 공연 순서.txt
$'2011 \xc3\x83\xc3\xa0\xc3\x81\xc2\xa6/\xe2\x95\x9e\xe2\x89\x88\xe2\x95\x9c\xe2\x95\x91\xe2\x94\xbc\xe2\x95\x90.jpg' -> 포스터.jpg
$'2019 \xec\x84\xa0\xea\xb1\xb0/\xe1\x84\x80\xe1\x85\xa9\xe1\x86\xbc\xe1\x84\x8b\xe1\x85\xa3\xe1\x86\xa8.pdf' -> 공약 (2).pdf
# unreadable $'misc/\xb8\xed\xb4'
# ambiguous $'misc/\xc3\xa9.txt' -> é.txt
# ambiguous $'misc/\xc3\xa9.txt' -> 챕.txt
