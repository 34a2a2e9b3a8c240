.name { display: grid }
b { font-weight: 600 }
.actions { display: flex }

.catalog :global(td) {
  overflow-wrap: anywhere;
  white-space: normal;
}
