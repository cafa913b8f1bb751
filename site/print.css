/* Each paper size has a named page, and another for two of its pages side by side. */
@page { margin: 0; }
@page a5 { size: 148mm 210mm; }
@page a5-pair { size: 297mm 210mm; }
@page a4 { size: 210mm 297mm; }
@page a4-pair { size: 420mm 297mm; }
@page half-letter { size: 5.5in 8.5in; }
@page half-letter-pair { size: 11in 8.5in; }
@page letter { size: 8.5in 11in; }
@page letter-pair { size: 17in 11in; }

.paper-a5 .as-pages { page: a5; }
.paper-a5 .as-booklets { page: a5-pair; }
.paper-a4 .as-pages { page: a4; }
.paper-a4 .as-booklets { page: a4-pair; }
.paper-half_letter .as-pages { page: half-letter; }
.paper-half_letter .as-booklets { page: half-letter-pair; }
.paper-letter .as-pages { page: letter; }
.paper-letter .as-booklets { page: letter-pair; }

.printout { display: none; }

@media print {
  /* Anything beside the printout would take a side of its own. That includes the padding that
     Stet's look gives the body, to make room for a notice. */
  :root, body { margin: 0; padding: 0; background: none; }
  body > :not(:has(> .printout)), body > * > :not(.printout) { display: none !important; }
  .printout { display: block; }

  /* A side is a hair shorter than its paper. If rounding spilled it onto a second sheet, every
     left page after it would become a right one. */
  .printed-side {
    display: grid;
    grid-auto-flow: column;
    grid-auto-columns: calc(var(--page-width) * 1mm);
    justify-content: center;
    height: calc((var(--page-height) - 1) * 1mm);
    contain: strict;
  }

  .printed-side + .printed-side { break-before: page; }
}
