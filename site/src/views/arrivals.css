ul {
  display: grid;
  grid-template-columns: repeat(auto-fill, minmax(min(18rem, 100%), 1fr));
  gap: 0.4rem 1.5rem;
  margin: 0.6rem 0 0;
  padding: 0;
}
li { display: flex; align-items: center; gap: 0.35rem; min-height: 2.4rem; margin: 0 }
li div { flex: 1; display: grid; min-width: 0; line-height: 1.2 }
li button { flex: none }
