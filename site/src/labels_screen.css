.labels { display: grid; grid-template-columns: repeat(auto-fill, 35mm); padding: 0; list-style: none }

/* A label grows taller if its study's words need the room. */
.labels li {
  display: grid;
  grid-template-columns: minmax(0, 1fr);
  align-content: center;
  min-height: 18mm;
  margin: 0 -1px -1px 0;
  padding: 1mm 1.5mm;
  border: 1px dashed var(--input);
  text-align: center;
  break-inside: avoid;
}
.labels b { font: 700 18pt var(--font-code); letter-spacing: 0.08em }
.labels small { color: inherit; font-size: 7pt; line-height: 1.25; overflow-wrap: anywhere }
