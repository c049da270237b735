/* It's at the foot of the window, where it can come and go without moving what's being read. */
.what-if-notice {
  position: sticky;
  bottom: 10px;
  z-index: 10;
  grid-area: main;
  align-self: end;
  display: flex;
  gap: 12px;
  justify-content: space-between;
  align-items: center;
  margin: 0 28px 10px;
  padding: 8px 10px 8px 16px;
  border-radius: 12px;
  background: var(--sign-lamp);
  color: #16233a;
  font-size: 0.9rem;
  box-shadow: 0 2px 14px #0005;
}

p { margin: 0; }
button { flex: none; }

@media (max-width: 900px) {
  .what-if-notice { order: 1; align-self: stretch; margin: 0; line-height: 1.25; }
  .names { display: none; }
}
