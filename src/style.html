<style>
@page { size: 105mm 148mm; margin: 0 }
body { margin: 0 }
text { font-family: Arial, Helvetica, "Liberation Sans", "DejaVu Sans", sans-serif; white-space: pre }
.shapes { position: absolute }
.page { display: block; background: #fff }
@media screen {
  body { display: flex; flex-wrap: wrap; justify-content: center; align-items: flex-start; gap: 4mm; padding: 4mm; background: #777 }
  .page { width: 105mm; max-width: 100% }
}
@media print {
  /* A little under the paper's height, so that rounding can't spill on to a blank sheet. */
  .page { width: 105mm; height: 147mm; break-inside: avoid }
  .page + .page { break-before: page }
}
</style>
