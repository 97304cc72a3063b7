.waits { display: grid; gap: .6rem; padding: 0; list-style: none }
.waits li { display: grid; grid-template-columns: 6rem 1fr }
