.readings { display: flex; flex-wrap: wrap; gap: 0.2rem; justify-content: end; padding: 0; }
li { display: flex; gap: 0.2rem; align-items: center; margin: 0; padding: 0.05rem 0.4rem; font-size: 0.75rem; color: var(--faded); border: 1px dashed; border-radius: 1rem; }
.noted { font-weight: 700; color: white; background: var(--need); border: 1px solid var(--need); }
.unseen { font-style: italic; border-color: transparent; }
