<style>
  body { font: 16px/1.5 system-ui, sans-serif; max-width: 56rem; margin: 2rem auto; padding: 0 1rem; }
  form { display: flex; flex-wrap: wrap; gap: 1rem; align-items: end; margin: 1rem 0; }
  label { display: grid; }
  label.option { display: block; }
  article { border-top: 1px solid #ccc; }
  h2 { font-size: 1.1rem; overflow-wrap: anywhere; }
  code { overflow-wrap: anywhere; }
  .good { color: #176b2c; }
  .bad, #problem { color: #b3261e; }
</style>
