<?xml version="1.0" encoding="UTF-8"?>
<score-partwise version="4.0">
<part-list>
<score-part id="P1"><part-name>Voice</part-name></score-part>
<score-part id="P2"><part-name>Cello &amp; Bass &lt;low&gt;</part-name></score-part>
</part-list>
<part id="P1">
<measure number="1" implicit="yes">
<attributes><divisions>192</divisions><key><fifths>-3</fifths><mode>minor</mode></key><time><beats>2</beats><beat-type>4</beat-type></time><clef><sign>G</sign><line>2</line></clef></attributes>
<note><pitch><step>G</step><octave>4</octave></pitch><duration>96</duration><type>eighth</type></note>
</measure>
<measure number="2">
<note><pitch><step>A</step><alter>-1</alter><octave>4</octave></pitch><duration>144</duration><type>eighth</type><dot/></note>
<note><pitch><step>G</step><octave>4</octave></pitch><duration>48</duration><type>16th</type></note>
<note><pitch><step>F</step><alter>1</alter><octave>4</octave></pitch><duration>192</duration><tie type="start"/><type>quarter</type><accidental>sharp</accidental><notations><tied type="start"/></notations></note>
</measure>
<measure number="3">
<note><pitch><step>F</step><alter>1</alter><octave>4</octave></pitch><duration>96</duration><tie type="stop"/><type>eighth</type><notations><tied type="stop"/></notations></note>
<note><pitch><step>F</step><alter>1</alter><octave>4</octave></pitch><duration>96</duration><type>eighth</type><accidental>sharp</accidental></note>
<note><pitch><step>B</step><octave>3</octave></pitch><duration>192</duration><type>quarter</type><accidental>natural</accidental></note>
</measure>
<measure number="4">
<attributes><key><fifths>0</fifths><mode>major</mode></key></attributes>
<note><pitch><step>C</step><octave>4</octave></pitch><duration>288</duration><type>quarter</type><dot/></note>
</measure>
</part>
<part id="P2">
<measure number="1" implicit="yes">
<attributes><divisions>192</divisions><key><fifths>-3</fifths><mode>minor</mode></key><time><beats>2</beats><beat-type>4</beat-type></time><clef><sign>F</sign><line>4</line></clef></attributes>
<note><rest/><duration>96</duration><type>eighth</type></note>
</measure>
<measure number="2">
<harmony><root><root-step>A</root-step><root-alter>-1</root-alter></root><kind text="7">dominant</kind></harmony>
<note><pitch><step>A</step><alter>-1</alter><octave>2</octave></pitch><duration>384</duration><type>half</type></note>
</measure>
<measure number="3">
<harmony><root><root-step>D</root-step></root><kind text="m7b5">half-diminished</kind><bass><bass-step>F</bass-step></bass></harmony>
<note><pitch><step>F</step><octave>2</octave></pitch><duration>192</duration><type>quarter</type></note>
<harmony><root><root-step>G</root-step></root><kind text="7b9">other</kind><bass><bass-step>B</bass-step></bass></harmony>
<note><pitch><step>B</step><octave>2</octave></pitch><duration>192</duration><type>quarter</type><accidental>natural</accidental></note>
</measure>
<measure number="4">
<attributes><key><fifths>0</fifths><mode>major</mode></key></attributes>
<harmony><root><root-step>C</root-step></root><kind text="">major</kind></harmony>
<note><pitch><step>C</step><octave>3</octave></pitch><duration>192</duration><type>quarter</type></note>
<note><rest/><duration>96</duration><type>eighth</type></note>
</measure>
</part>
</score-partwise>
