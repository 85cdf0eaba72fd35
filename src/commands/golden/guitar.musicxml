<?xml version="1.0" encoding="UTF-8"?>
<score-partwise version="4.0">
<part-list>
<score-part id="P1"><part-name>Guitar</part-name></score-part>
</part-list>
<part id="P1">
<measure number="1">
<attributes><divisions>192</divisions><key><fifths>-4</fifths><mode>minor</mode></key><time><beats>4</beats><beat-type>4</beat-type></time><clef><sign>G</sign><line>2</line></clef></attributes>
<harmony><root><root-step>F</root-step></root><kind text="m">minor</kind></harmony>
<harmony><root><root-step>B</root-step><root-alter>-1</root-alter></root><kind text="m7">minor-seventh</kind><bass><bass-step>D</bass-step><bass-alter>-1</bass-alter></bass><offset>384</offset></harmony>
<note><rest measure="yes"/><duration>768</duration></note>
</measure>
<measure number="2">
<harmony><root><root-step>D</root-step><root-alter>-1</root-alter></root><kind text="maj7">major-seventh</kind></harmony>
<harmony><root><root-step>E</root-step></root><kind text="°7">diminished-seventh</kind><offset>96</offset></harmony>
<note><rest/><duration>192</duration><type>quarter</type></note>
<harmony><root><root-step text="">C</root-step></root><kind text="N.C.">none</kind></harmony>
<note><rest/><duration>576</duration><type>half</type><dot/></note>
</measure>
<measure number="3">
<harmony><root><root-step>F</root-step></root><kind text="m(maj7)">other</kind></harmony>
<note><rest measure="yes"/><duration>768</duration></note>
</measure>
</part>
</score-partwise>
