# The site's nesting rules. A line names an element, and lists what it may hold.
#
#   top      stands for the fragment itself
#   text     stands for words
#   $name    stands for a group, which an earlier line defines with =
#   !name    bans an element at any depth
#
# Menus offer the elements in the order that they're listed in.

$inline = text strong em a br img code abbr cite q sub sup b i
$block = p h2 h3 h4 h5 h6 h1 ul ol dl blockquote table figure pre hr

top: $block

p h1 h2 h3 h4 h5 h6: $inline
strong em code abbr cite q sub sup b i: $inline
a: $inline !a
pre: text strong em a code

ul ol: li
dl: dt dd
dt: $inline
li dd: $inline p ul ol
blockquote: p ul ol blockquote

table: tr caption thead tbody tfoot
thead tbody tfoot: tr
tr: td th
td th: $inline p ul ol
caption figcaption: $inline
figure: img figcaption $inline
