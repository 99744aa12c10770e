.form-choice, .field { display: grid; gap: 0.4rem; }
.segmented { display: flex; width: 100%; }
.segmented > button { flex: 1 1 auto; padding-inline: 0.4rem; white-space: nowrap; }

@media (max-width: 28rem) {
  .segmented { display: grid; grid-template-columns: 1fr 1fr; height: auto; }
}
