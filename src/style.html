<style>
  body { font: 16px/1.5 system-ui, sans-serif; max-width: 64rem; margin: 0 auto; padding: 1rem; }
  nav { display: flex; justify-content: space-between; }
  table { border-collapse: collapse; width: 100%; }
  th, td { border-bottom: 1px solid #ccc; padding: 0.3rem 1rem 0.3rem 0; text-align: left; }
  td { overflow-wrap: anywhere; }
  td button { white-space: nowrap; }
  label { display: block; margin-bottom: 0.5rem; }
  #tolerance { display: flex; flex-wrap: wrap; gap: 0 0.5rem; align-items: baseline; margin-top: 1rem; }
  .warning { background: #fff3cd; border-left: 4px solid #b58100; padding: 0.5rem 1rem; }
  #notice { position: fixed; top: 2.5rem; right: 1rem; }
</style>
