@media screen {
  .on-paper { display: none }
}
