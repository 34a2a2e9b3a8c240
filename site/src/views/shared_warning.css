.shared-warning {
  margin: 0.5rem 0;
  overflow-wrap: anywhere;
}
