<style>
  body { font: 16px/1.4 system-ui, sans-serif; color: #1b1f24; background: #fff; max-width: 60rem; margin: 2rem auto; padding: 0 1rem; }
  h1 { margin: 0.5rem 0; }
  h1, li, tbody th, .warning { overflow-wrap: anywhere; }
  a { color: #0b57d0; }
  .verdict { padding: 0.6rem 1rem; border-left: 6px solid #1a7f37; background: #e9f7ec; font-weight: 600; }
  .verdict.clips { border-color: #c1121f; background: #fde8e8; }
  .verdict.silent { border-color: #6b7280; background: #f2f4f7; }
  .warning { padding: 0.6rem 1rem; border-left: 6px solid #bf8700; background: #fff8c5; }
  .scroll { overflow-x: auto; }
  table { width: 100%; border-collapse: collapse; font-variant-numeric: tabular-nums; }
  th, td { padding: 0.25rem 0.6rem; text-align: right; }
  th:first-child, th:last-child, td:last-child { text-align: left; }
  tbody th { min-width: 11rem; }
  .step { display: inline-block; width: 1.25rem; }
  .bus { border-top: 1px solid #c9ced6; background: #f2f4f7; font-weight: 600; }
  .bus.ok td:last-child { color: #1a7f37; }
  .bus.clips { background: #fde8e8; color: #a30e19; }
  .bus.silent, .channel { color: #57606a; }
  .channel, .channel th { font-size: 0.9rem; font-weight: 400; }
</style>
