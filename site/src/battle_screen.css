.reserves { display: flex; flex-wrap: wrap; gap: .25rem 2rem; justify-content: space-between }
.reserves p { margin: 0 }

form { max-width: none }
