.board { position: relative; isolation: isolate; container-type: inline-size; user-select: none }

/* The settings bar floats over the foot of the board, where it would hide what Tab has got to. */
.board :global(button) { scroll-margin-bottom: 200px }

@container (width < 480px) {
  .board :global(button) { scroll-margin-bottom: 300px }
}
