.printout { width: min(64rem, 96vw); max-width: none }
.printout header { display: flex; flex-wrap: wrap; gap: 0.5rem; align-items: center }
.printout h2 { flex: 1 1 14rem; font-size: 1.3rem; white-space: pre-wrap; overflow-wrap: anywhere }
.printout :global(#sheet) { max-height: 58dvh; margin: 0.6rem 0; border-radius: 0.3rem; background: white; color: #1d1719 }

.fold-line { stroke: #555; stroke-width: 0.012; stroke-dasharray: 0.09 0.06 }
ol { columns: 24rem 2; column-gap: 2.5rem; margin: 0; font-size: 0.88rem }
li { margin: 0 0 0.2rem; break-inside: avoid }

@media print {
  .printout { width: 100% }
  .printout button { display: none }
  .printout :global(#sheet) { max-height: 145mm; margin: 2mm 0 }
  ol { font-size: 9pt }
}
