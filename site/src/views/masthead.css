.masthead {
  display: flex;
  flex-wrap: wrap;
  align-items: center;
  justify-content: space-between;
  gap: 8px 24px;
  padding: 10px 20px 10px 64px;
  color: #f6f1e1;
  /* A pair of tramlines. */
  background:
    linear-gradient(90deg, #0000 22px, var(--bare) 0 27px, #0000 0 41px, var(--bare) 0 46px, #0000 0),
    #2b4a22;
}

.masthead hgroup { display: flex; flex-flow: row wrap; align-items: baseline; gap: 0 16px }
.masthead h1 { color: inherit; font-size: 1.75rem }
.masthead p { margin: 0; color: #d8e5c6 }

.row { --gap: 4px }
button { color: inherit }
button:hover:enabled { background: #fff2 }
button:focus-visible { outline-color: white }
