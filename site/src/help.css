.help { display: grid; grid-template-columns: repeat(auto-fit, minmax(min(18rem, 100%), 1fr)); gap: 1rem 2rem; line-height: 1.5 }
p, li { margin: 0 0 0.75rem }
ol { margin: 0; padding-left: 1.25rem }

.examples { display: grid; grid-template-columns: 1fr 1fr; gap: 1rem; margin-bottom: 1rem }
figure { margin: 0 }
figcaption { font-size: 0.85rem; font-weight: 600; text-align: center }
