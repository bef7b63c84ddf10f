.board { position: relative; border-radius: var(--radius); background: var(--paper); user-select: none }

/* The drawing has to fill its element exactly, so its height is limited through its width. */
.board > :global(*) { position: static; width: min(100%, max(20rem, 100dvh - var(--board-room, 10rem)) * var(--aspect)); margin-inline: auto }
.board :global(.zoomable-frame) { background: none }
#board { display: block; width: 100% }
