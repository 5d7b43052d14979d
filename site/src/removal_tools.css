.appeal { display: grid; gap: .4rem }
