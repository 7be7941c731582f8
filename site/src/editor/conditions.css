.conditions > :global(li) { align-items: start; gap: 0; margin-left: -8px; padding: 0; border: 0; background: none; box-shadow: none }
.conditions > :global(li > button) { margin-top: 9px }
