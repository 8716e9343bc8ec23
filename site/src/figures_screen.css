.report { width: 100%; max-width: 42rem; margin-inline: auto }
