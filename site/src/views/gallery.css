.gallery {
  flex: 1;
  min-height: 0;
  margin-bottom: 0.75rem;
  padding-inline: 2.5%;
  overflow-y: auto;
  border-bottom: 1px solid var(--border);
}

.shelf {
  display: grid;
  grid-template-columns: repeat(3, minmax(0, 1fr));
  gap: 0 2.5%;
  padding-top: 1.25rem;
}

.miniature { display: grid; grid-template-columns: repeat(2, minmax(0, 1fr)); gap: 0.6rem 0; }

.miniature small {
  grid-column: 1 / -1;
  justify-self: center;
  padding-inline: 0.6rem;
  border-radius: 1rem;
  color: var(--muted-foreground);
}

.miniature:is(:hover, [aria-current="true"]) small { background: var(--ink); color: white; }

@media (width < 56rem) {
  .gallery { flex: none; height: 60dvh; }
}
