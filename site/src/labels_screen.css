.labels { display: grid; grid-template-columns: repeat(auto-fill, 35mm); padding: 0; list-style: none }
.labels li {
  display: grid;
  place-items: center;
  height: 18mm;
  margin: 0 -1px -1px 0;
  border: 1px dashed var(--input);
  font: 700 18pt var(--font-code);
  letter-spacing: 0.08em;
  break-inside: avoid;
}
