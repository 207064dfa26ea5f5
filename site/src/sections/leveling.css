.pile-average b { display: block; }

@media (width < 52rem) {
  .pile-average b { float: right; }
}
