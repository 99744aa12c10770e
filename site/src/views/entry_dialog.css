.form-choice, .field { display: grid; gap: 0.4rem; }
.segmented { display: flex; width: 100%; }
.segmented > button { flex: 1 1 auto; padding-inline: 0.4rem; white-space: nowrap; }
