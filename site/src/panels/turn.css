.prompt { min-height: 11.5rem; align-content: space-between; }
.prompt p { margin-top: 0.4rem; }
.tools { display: grid; grid-template-columns: 1fr 1fr; gap: 0.5rem; }
