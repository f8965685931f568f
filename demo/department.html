<!-- From the Department of Geology -->
<DIV class=WordSection1><H2>Field trips</H3>
<font face=Arial>Our students spend <b>four weeks <i>each year</b> in the field</i>, from the
Highlands to the Pyrenees.<o:p></o:p></font>
<h4>What to bring</h4>
<li>Boots &amp; waterproofs
<li>A hand lens, from <a href="/shop>the campus shop</a>
<p>Questions go to <geology@example.edu>, or see the <a href="/faq">FAQ</a>.
<h2>Dates</h2>
<table><td>Spring<td>3&ndash;14 April<tr><td>Autumn<td>1&ndash;12 September</table>
<script>track("geology")</script>
