.tools { display: flex; justify-content: end; flex-wrap: wrap; align-items: center; gap: 6px; padding: 6px 10px }

.segmented { margin-right: auto }
.tools p { width: 100%; text-align: end; color: var(--broken) }

.ratings { display: grid; align-content: start; gap: 6px; padding: 8px 10px }
.pair { display: grid; grid-template-columns: 1fr 1fr; gap: 10px }

.part { display: grid; gap: 8px }
p { margin: 0; font-size: 13px; line-height: 1.4 }

@media print {
  .tools { display: none }
}
