.news { --sticker: 1.9rem; padding-inline: 0.3rem }
h2 { font-size: 0.9rem }
ul { display: flex; margin: 0.3rem 0 0; padding: 0; flex-wrap: wrap; gap: 0.4rem; list-style: none }
li, .news p { display: flex; margin: 0; padding: 0.3rem 0.6rem; align-items: center; gap: 0.5rem; border-radius: 10px; background: #f3ead6; font-size: 0.8rem }
.news p { width: fit-content; margin-top: 0.3rem; flex-wrap: wrap }
