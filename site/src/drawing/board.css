.board { position: relative; border-radius: var(--radius); background: var(--paper); user-select: none }

/* The drawing has to fill its element exactly, so its height is limited through its width. */
.board > :global(*) { position: static; width: min(100%, max(20rem, 100dvh - var(--board-room, 10rem)) * var(--aspect)); margin-inline: auto }
.board :global(.zoomable-frame) { background: none }
#board { display: block; width: 100% }

/* The caption shares the bottom of the board with the zoom buttons. */
.board > .caption { display: flex; align-items: center; width: auto; min-height: 2.6rem; margin: 0; padding: 0 7.5rem 0.3rem 0.9rem; color: var(--faint-ink); font-size: 0.85rem; line-height: 1.25; overflow-wrap: anywhere }
