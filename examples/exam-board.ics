BEGIN:VCALENDAR
VERSION:2.0
PRODID:-//Example Exam Board//Timetable//EN
BEGIN:VTIMEZONE
TZID:CST
BEGIN:STANDARD
DTSTART:20071104T020000
RRULE:FREQ=YEARLY;BYMONTH=11;BYDAY=1SU
TZOFFSETFROM:-0500
TZOFFSETTO:-0600
END:STANDARD
BEGIN:DAYLIGHT
DTSTART:20070311T020000
RRULE:FREQ=YEARLY;BYMONTH=3;BYDAY=2SU
TZOFFSETFROM:-0600
TZOFFSETTO:-0500
END:DAYLIGHT
END:VTIMEZONE
BEGIN:VEVENT
UID:briefing@exams.example
DTSTAMP:20270105T150000Z
SEQUENCE:2
DTSTART:20270420T010000Z
SUMMARY:Candidates' briefing
LOCATION:Gym
END:VEVENT
BEGIN:VEVENT
UID:oral@exams.example
DTSTAMP:20270105T150000Z
DTSTART;TZID=CST:20270503T200000
DURATION:PT2H
SUMMARY:Online oral exam
END:VEVENT
BEGIN:VEVENT
UID:prep@school.example
DTSTAMP:20270105T150000Z
RECURRENCE-ID:20270315T080000Z
SEQUENCE:1
DTSTART:20270315T100000Z
DURATION:PT1H
SUMMARY:Exam preparation\, with a visiting examiner
END:VEVENT
END:VCALENDAR
