html
header
main
.edition
dialog
dialog button
.go
.talk > *
.answer
.cue
.passport
.stamps
.stamps button
[role=tablist]
.book
.episodes
.review
.review dl > div
.postcard
blockquote
.credit
