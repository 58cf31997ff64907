.cork {
  display: grid;
  flex: 1;
  grid-template-columns: repeat(auto-fill, minmax(145px, 1fr));
  gap: 22px 16px;
  align-content: space-evenly;
  align-items: center;
  margin: 0;
  padding: 20px 18px;
  list-style: none;
  background:
    radial-gradient(#0002 1px, transparent 1.5px) 0 0 / 9px 11px,
    radial-gradient(#fff3 1px, transparent 1.5px) 3px 4px / 13px 7px,
    #b98a56;
  box-shadow: inset 0 0 0 6px #7a5a3c;
}

.note, .rota { position: relative; margin: 0; padding: 18px 12px 12px; rotate: -1.5deg; background: #fffdf6; box-shadow: 1px 3px 5px #0005 }
.note:nth-child(3n) { rotate: 2deg }
.note-forecast { background: #dcecf7 }
.note-menu { background: #e2f3d8 }
.note-birthdays { background: #fbdde4 }
.note-lemon_tree { background: #fff7bd }

.rota { grid-column: 1 / -1; rotate: 0.5deg }
.rota ul { margin: 6px 0 0; padding: 0; font-size: 13px; list-style: none }
.rota li { margin: 0 }

/* This is the drawing pin. */
.note::before, .rota::before {
  content: "";
  position: absolute;
  top: -4px;
  left: calc(50% - 7px);
  width: 14px;
  height: 14px;
  background: radial-gradient(circle at 35% 30%, #f08b7d, var(--alarm) 60%);
  border-radius: 50%;
  box-shadow: 1px 2px 2px #0006;
}

h3 { margin: 0; font-size: 14px }
p { margin: 6px 0 8px; font: italic 14px/1.45 var(--font-heading) }
small { display: block; color: #4d463f }

.note.stale {
  color: #55462c;
  rotate: 6deg;
  background: linear-gradient(315deg, #94794a 16px, #f0e2ba 17px, #d6c08c 34px);
  border-bottom-right-radius: 26px;
}

.curling { font-style: italic }
