<?xml version="1.0" encoding="UTF-8"?>
<score-partwise version="4.0">
<part-list>
<score-part id="P1"><part-name>Viola</part-name></score-part>
</part-list>
<part id="P1">
<measure number="1">
<attributes><divisions>192</divisions><key><fifths>4</fifths><mode>minor</mode></key><time><beats>2</beats><beat-type>4</beat-type></time><clef><sign>C</sign><line>3</line></clef></attributes>
<note><pitch><step>G</step><alter>1</alter><octave>3</octave></pitch><duration>64</duration><type>eighth</type><time-modification><actual-notes>3</actual-notes><normal-notes>2</normal-notes></time-modification></note>
<note><pitch><step>F</step><alter>2</alter><octave>3</octave></pitch><duration>64</duration><type>eighth</type><accidental>double-sharp</accidental><time-modification><actual-notes>3</actual-notes><normal-notes>2</normal-notes></time-modification></note>
<note><rest/><duration>64</duration><type>eighth</type><time-modification><actual-notes>3</actual-notes><normal-notes>2</normal-notes></time-modification></note>
<note><pitch><step>G</step><alter>1</alter><octave>3</octave></pitch><duration>192</duration><tie type="start"/><type>quarter</type><notations><tied type="start"/></notations></note>
</measure>
<measure number="2">
<attributes><key><fifths>-5</fifths><mode>major</mode></key><time><beats>3</beats><beat-type>4</beat-type></time></attributes>
<note><pitch><step>G</step><alter>1</alter><octave>3</octave></pitch><duration>192</duration><tie type="stop"/><tie type="start"/><type>quarter</type><notations><tied type="stop"/><tied type="start"/></notations></note>
<note><pitch><step>G</step><alter>1</alter><octave>3</octave></pitch><duration>168</duration><tie type="stop"/><type>eighth</type><dot/><dot/><notations><tied type="stop"/></notations></note>
<note><pitch><step>B</step><alter>-2</alter><octave>3</octave></pitch><duration>24</duration><type>32nd</type><accidental>flat-flat</accidental></note>
<attributes><key><fifths>3</fifths><mode>minor</mode></key></attributes>
<note><pitch><step>E</step><alter>1</alter><octave>4</octave></pitch><duration>192</duration><type>quarter</type><accidental>sharp</accidental></note>
</measure>
<measure number="3">
<attributes><key><fifths>4</fifths><mode>minor</mode></key></attributes>
<note><pitch><step>C</step><alter>1</alter><octave>4</octave></pitch><duration>576</duration><type>half</type><dot/></note>
</measure>
</part>
</score-partwise>
