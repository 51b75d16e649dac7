.words { display: grid; grid-template-columns: repeat(auto-fit, minmax(10rem, 1fr)); gap: 0.75rem }

.choices {
  display: grid;
  grid-template-columns: auto minmax(0, 20rem);
  justify-content: start;
  align-items: center;
  gap: 0.375rem 1rem;
}

.segmented { width: 100% }
.segmented button { flex: 1 }
