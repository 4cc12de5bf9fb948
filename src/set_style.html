<style>
  .sets { padding: 0; list-style: none; }
  .set { padding: 0.25rem 0.6rem; border-top: 1px solid #c9ced6; background: #f2f4f7; font-weight: 600; }
  .set.clips { background: #fde8e8; color: #a30e19; }
  .set.silent { color: #57606a; }
  .set a { color: inherit; }
  .set.ok .status, .bus.ok td:nth-child(6) { color: #1a7f37; }
  th:nth-child(6), td:nth-child(6), th:nth-child(7), td:nth-child(7) { text-align: left; }
  td:nth-child(7), td:nth-child(8) { min-width: 5rem; overflow-wrap: anywhere; }
</style>
