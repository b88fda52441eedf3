.prompt { min-height: 11.5rem; align-content: space-between; }
.prompt p { margin-top: 0.4rem; }
.tools { display: grid; grid-template-columns: 1fr 1fr; gap: 0.5rem; }

/* Below the board, the prompt has to be the nearest thing to it. */
@media (max-width: 860px) {
  .prompt { order: -1; }
}
