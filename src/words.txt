# The words that every survey knows, in the format of a --words file.

# The council and its people
학생회 총학생회 학생 회장 부회장 총무 서기 회계 임원 간부 부장 차장 국장 대표 위원 위원회 대의원
집행부 운영 중앙 비상 대책 연합 자치 동아리 소모임 학과 학부 학년 학번 학급 반장 단과대 대학 학교
고등학교 중학교 교수 교사 선생님 선배 후배 동문 신입생 새내기 재학생 졸업생 회원 부원 팀장 조장

# Meetings and elections
회의 회의록 총회 정기 임시 안건 의결 결의 토론 간담회 공청회 회칙 규정 세칙 개정 선거 투표 개표
후보 공약 당선 추천 인수인계 감사 출석 참석 서명 성명서 건의 의견 설문 조사 결과 평가 면담

# Money
예산 결산 회비 지출 수입 내역 장부 통장 영수증 견적서 계약서 청구 정산 입금 환불 후원 협찬 장학금
등록금 지원 구매 물품 비품 대여 가격 금액 현황 납부

# Events
축제 대동제 체육대회 행사 공연 무대 전시 주점 부스 엠티 수련회 워크숍 배움터 오리엔테이션 환영회
개강 종강 입학 졸업 수학여행 소풍 답사 농활 봉사 활동 캠페인 대회 축구 농구 응원 밴드 노래 음악
영화 연극 게임 경품 간식 야식 치킨 피자 뒤풀이 송년회 시험 중간 기말 방학 학기 수업 강의 특강

# Papers and pictures
계획 계획서 기획 기획안 보고 보고서 신청 신청서 제안서 공문 공지 공고 안내 안내문 명단 명부 목록
연락처 주소록 일정 일정표 시간표 양식 서식 문서 자료 자료집 발표 소식지 신문 교지 책자 표지 원고
대본 편지 초대장 초청 포스터 현수막 대자보 홍보 모집 로고 디자인 사진 단체 영상 동영상 그림 앨범
녹음 기록 메모 정리 요약 소개 순서 준비 체크 창고 배치도 약도 이름표 상장 복지 문화 교육 사업

# Times, drafts and folders
년도 상반기 하반기 분기 여름 겨울 가을 오늘 주간 월간 최종 진짜 수정 수정본 초안 완성 원본 사본
복사본 백업 첨부 참고 제출 인쇄 확인 추가 기타 전체 폴더 파일 바탕 화면 제목 없음 받은 새로운
