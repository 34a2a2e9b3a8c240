.totals {
  margin: 0;
  text-align: end;
}
