// The work that people do. One person may have several jobs, and none includes another.

pub table Job | title: Str  | duties: Str {
  buyer       | "Buyer"     | "Places orders and settles price gaps"
  warehouse   | "Warehouse" | "Records deliveries, and sees no prices"
  clerk       | "Clerk"     | "Enters invoices and releases them"
}
