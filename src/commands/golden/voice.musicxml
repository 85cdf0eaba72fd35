<?xml version="1.0" encoding="UTF-8"?>
<score-partwise version="4.0">
<part-list>
<score-part id="P1"><part-name>Voice</part-name></score-part>
</part-list>
<part id="P1">
<measure number="1">
<attributes><divisions>192</divisions><key><fifths>0</fifths><mode>minor</mode></key><time><beats>2</beats><beat-type>4</beat-type></time><clef><sign>G</sign><line>2</line></clef></attributes>
<note><pitch><step>G</step><alter>1</alter><octave>4</octave></pitch><duration>192</duration><type>quarter</type><accidental>sharp</accidental></note>
<attributes><key><fifths>0</fifths><mode>major</mode></key></attributes>
<note><pitch><step>G</step><octave>4</octave></pitch><duration>192</duration><type>quarter</type><accidental>natural</accidental></note>
</measure>
</part>
</score-partwise>
