.time {
  display: grid;
  grid-template-columns: minmax(0, 1fr) auto;
  align-items: center;
  gap: 0.5rem;
  margin-block: -0.8rem -0.4rem;
  overflow-wrap: anywhere;
}

form { display: grid; grid-template-columns: minmax(0, 1fr); gap: 0.45rem; }
form small { margin: 0; }
.alert { overflow-wrap: anywhere; }
