.orders { display: grid; grid-template-columns: repeat(5, minmax(0, 1fr)); gap: 0.3rem; }
button { height: auto; min-height: 2.6rem; padding: 0.2rem; font-size: 0.8rem; line-height: 1.15; white-space: normal; }
.undo { flex: none; min-height: 1.8rem; padding-inline: 0.5rem; }
