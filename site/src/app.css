.page {
  max-width: 44rem;
  margin-inline: auto;
}
