.profile { display: grid; gap: 10px; padding: 14px 16px }
header { display: flex; gap: 10px; align-items: center; justify-content: space-between }
h3, p { margin: 0 }
h3 { font-size: 17px }
.job, .helping { display: grid; gap: 6px }
.job, .helping, .contacts, .friendships { padding-top: 10px; border-top: 1px solid var(--rule) }
.friendships { margin: 0; padding-left: 18px; font: italic 13.5px/1.5 var(--font-heading); list-style: "♥  " }
.friendships li::marker { font-style: normal; color: #d8566a }
