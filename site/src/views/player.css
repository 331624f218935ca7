.player { display: flex; align-items: center; gap: 6px }
.play { min-width: 124px }
input { flex: 1; min-width: 0 }

@media print {
  .player { display: none }
}
