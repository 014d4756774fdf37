month,action,order,payment,amount,note
2026-12,match,1005,ch_4,,Customer's receipt
2026-12,accept-sale,1003,,30.00,Paid in cash
2026-12,accept-sale,1004,,19.99,"Placed twice, and never shipped"
