.trip { display: grid; gap: 12px; justify-items: center; padding: 22px 26px; text-align: center }
h3, p { margin: 0 }
h3 { font-size: 20px }
.tale { font: 15px/1.55 var(--font-heading) }
.finding { width: 100%; padding: 8px 12px; background: #f3e6bd; border-radius: 3px }
