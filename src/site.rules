# The site's nesting rules. A line names an element, and lists what it may hold.
#
#   top      stands for the fragment itself
#   text     stands for words
#   $name    stands for a group, which an earlier line defines with =
#   !name    bans an element at any depth
#
# Menus offer the elements in the order that they're listed in.

$inline = text strong em a br img code abbr cite q sub sup b i
$block = p h2 h3 h4 h5 h6 h1 ul ol dl blockquote table figure pre hr

top: $block

p h1 h2 h3 h4 h5 h6: $inline
strong em code abbr cite q sub sup b i: $inline
a: $inline !a
pre: text strong em a code

ul ol: li
dl: dt dd
dt: $inline
li dd: $inline p ul ol
blockquote: p ul ol blockquote

table: tr caption thead tbody tfoot
thead tbody tfoot: tr
tr: td th
td th: $inline p ul ol
caption figcaption: $inline
figure: img figcaption $inline

# An @ line lists the attributes that its elements may have, and lines add up. With no @ line, every
# attribute is allowed.
#
#   @all     stands for every element
#   name*    is required
#   .name    allows that class, and class allows any
#
# These are always allowed: id and hidden, an ol's start, reversed and type, an li's value, and a
# cell's colspan and rowspan.

@all: lang dir title aria-label
@a: href* name
@img: src* alt* width height
@p: .lead .note
@th: scope
@th @td: headers
@blockquote @q: cite

# The schemes that href, src and cite may have. Without this line, any is allowed. An address with
# no scheme always is, and so is a picture's src that starts data:image/.

schemes: http https mailto tel
