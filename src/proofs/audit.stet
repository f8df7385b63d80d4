// Why a plan that passes the audit is right for every path.
part of audit
