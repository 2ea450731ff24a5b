BEGIN:VCALENDAR
VERSION:2.0
PRODID:-//Example School//Departments//EN
BEGIN:VTIMEZONE
TZID:CST
BEGIN:STANDARD
DTSTART:19700101T000000
TZOFFSETFROM:+0800
TZOFFSETTO:+0800
END:STANDARD
END:VTIMEZONE
BEGIN:VEVENT
UID:prep@school.example
DTSTAMP:20270104T010000Z
SEQUENCE:1
DTSTART;TZID=CST:20270301T160000
DURATION:PT1H
RRULE:FREQ=WEEKLY;COUNT=8
SUMMARY:Exam preparation
DESCRIPTION:请带上计算器和准考证。 Bring a calculator and your admission ticket. 课程在图书馆二楼举行，欢迎家长旁听。
BEGIN:VALARM
ACTION:DISPLAY
DESCRIPTION:Exam preparation
TRIGGER:-PT30M
END:VALARM
END:VEVENT
BEGIN:VEVENT
UID:briefing@exams.example
DTSTAMP:20270104T010000Z
SEQUENCE:2
DTSTART:20270420T010000Z
SUMMARY:Candidates' briefing
LOCATION:Hall
END:VEVENT
END:VCALENDAR
