{"id":"06646377b9f7405af45de079e6d3f707","customer":"ann","watch":"Omega","status":"closed","opened":{"by":"meg","at":"2027-01-06T09:37:13.480Z"},"bill_cents":45000,"closed":{"outcome":"completed","note":"","recorded":{"by":"meg","at":"2027-01-06T09:37:13.529Z"}},"agreed_estimate":1,"estimates":[{"number":1,"status":"accepted","lines":[{"item":"Service","kind":"task","price_cents":45000}],"total_cents":45000,"note":"","written":{"by":"meg","at":"2027-01-06T09:37:13.494Z"},"answered":{"by":"ann","at":"2027-01-06T09:37:13.505Z"}}],"work":[{"number":1,"item":"Service","charge_cents":45000,"note":"","recorded":{"by":"meg","at":"2027-01-06T09:37:13.517Z"}}],"parts":[]}
