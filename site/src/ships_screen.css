.ships {
  display: grid;
  grid-template-columns: repeat(auto-fill, minmax(min(18rem, 100%), 1fr));
  gap: 1rem;
  padding: 0;
  list-style: none;
}

.ships > li { --gap: 0.5rem; margin: 0; overflow-wrap: anywhere }
.buttons { margin-top: auto; padding-top: 0.25rem }
