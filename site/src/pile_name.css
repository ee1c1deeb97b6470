input { font-weight: 600 }
input:placeholder-shown { border-style: dashed; background: none; font-weight: 400 }
