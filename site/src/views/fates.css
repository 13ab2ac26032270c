.fields { display: grid; grid-template-columns: repeat(2, minmax(0, 10rem)); gap: 0.75rem; align-items: end; }
label { margin: 0; }
.sheet .age { padding-block: 0.45rem; font-weight: 600; }
