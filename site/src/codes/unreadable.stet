// Why a forecast or a report can't be used, in words for whoever pasted it.
pub data Unreadable { reason: Text }
