/* The name and the padding give way, so that both codes stay on a phone's screen. */
.specimen { white-space: normal; overflow-wrap: anywhere }

@media (width < 30rem) {
  .key-table :global(:is(th, td):not(:first-child)) { padding-inline: 0.25rem }
}
