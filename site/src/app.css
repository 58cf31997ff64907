/* The wallpaper is rain, which is good for business. */
.desktop {
  display: flex;
  flex-direction: column;
  height: 100dvh;
  background:
    repeating-linear-gradient(18deg, var(--wallpaper) 0 17px, transparent 17px 31px),
    repeating-linear-gradient(108deg, #ffffff26 0 1.5px, transparent 1.5px 19px),
    var(--wallpaper);
}

main { display: flex; flex: 1; gap: 8px; min-height: 0; padding: 14px 10px 10px 8px }
.windows { flex: 1; min-width: 0; min-height: 0 }
.open-app { height: 100%; margin: 0; padding: 0 }
.windows :global([role="separator"]) { margin: 0 4px; background: none; border-color: transparent }

@media (max-width: 999px) {
  main { flex-direction: column; padding: 10px 4px 4px 8px }
}
